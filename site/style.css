@import "stet/look";

@palette { color: #f4b942; gray: cool }

:root {
  color-scheme: dark;
}

.game {
  display: grid;
  height: 100dvh;
}

.stage {
  position: relative;
}

canvas {
  position: absolute;
  width: 100%;
  height: 100%;
}
