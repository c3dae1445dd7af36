@import "stet/look";

@palette { color: #e9b04a; gray: cool }

.stage { height: 100dvh }
.stage canvas { display: block; width: 100%; height: 100% }
