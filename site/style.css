@import "stet/look";

@palette { color: #2f8fd0 }

body { background: #0a2a4a; }

canvas { position: fixed; inset: 0; width: 100%; height: 100%; }
