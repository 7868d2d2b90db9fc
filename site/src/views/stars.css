.stars { display: block; color: var(--unearned, #d9cfba); line-height: 1; }
.earned { color: #f5a300; }
