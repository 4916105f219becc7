h2 { outline: none }
.pair { grid-template-columns: repeat(auto-fit, minmax(min(100%, 34rem), 1fr)) }
.pair > .screen { grid-template-rows: auto 1fr }
