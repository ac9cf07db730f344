@import "stet/look";
@palette { color: #4d6b35; gray: warm }

html, body { margin: 0; height: 100%; overflow: hidden; }
main { position: fixed; inset: 0; display: grid; }
.map { position: relative; }
.map canvas { position: absolute; inset: 0; width: 100%; height: 100%; touch-action: none; }
