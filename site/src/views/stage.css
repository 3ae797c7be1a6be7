.stage {
  display: block;
  width: 100%;
  height: 100%;
  background: linear-gradient(#9fd4e8, #e9f4ec 70%);
  user-select: none;
}
