// News that has nothing on the page to stand beside.
pub var news: Text? = none

pub fn show(sentence: Str) { @news = Text(sentence) }
pub fn dismiss() { @news = none }
