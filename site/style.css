@import "stet/look";

@palette { color: #ffc21f; gray: cool }

:root {
  --radius: 10px;
  --signal: #ffc933;
  --pass: #4fe393;
  --fail: #ff8266;
}

.app { display: grid; grid-template-rows: auto minmax(0, 1fr); height: 100dvh }
