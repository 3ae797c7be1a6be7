@import "stet/look";

@palette { color: #c9372c; gray: warm }

:root {
  --ink: #2c2138;
  --paper: #fff8e9;
  --sight: #ffc629;
  --pick: #2f5fc4;
  --nose-line: #d8402f;
}
