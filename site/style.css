@import "stet/look";

@palette { color: #c9372c; gray: warm }

:root {
  --ink: #2c2138;
  --paper: #fff8e9;
}
