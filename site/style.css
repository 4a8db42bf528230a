@import "stet/look";
@palette { color: #e8a13a; gray: warm }

html, body { margin: 0; height: 100%; overflow: hidden; background: #04120f; }
canvas { position: fixed; inset: 0; width: 100%; height: 100%; touch-action: none; }
.alert { position: fixed; top: 45%; left: 50%; translate: -50%; }
