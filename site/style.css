@import "stet/look";

body { margin: 0; }
main { height: 100dvh; display: grid; }

.map { position: relative; min-height: 0; background: #14304f; }
.map canvas { position: absolute; inset: 0; width: 100%; height: 100%; touch-action: none; }
.notice { position: absolute; top: 0.75rem; left: 50%; translate: -50%; margin: 0; }
