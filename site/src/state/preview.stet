// The open level or tray as it stands before a launch, which is what's drawn and forecast. While a
// piece is being dragged, it's wherever the pointer has it.
import ../rules/race
import ../rules/snapshot { Snapshot }
import ./drafting
import ./planning
import ./venues

pub live course = drafting.pieces.course().stirred(venues.stirring)
pub live starting_soap = Snapshot.of(@course.starting_water())
pub live lineup = race.line_up(@course, planning.plan.entries())
