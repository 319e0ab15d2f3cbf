@import "stet/look";

@palette { color: #e9b23c }

body { margin: 0; background: #08070c }
canvas { display: block; width: 100vw; height: 100vh }
