.surface {
  display: block;
  width: 100%;
  color: #26332c;
  cursor: crosshair;
  touch-action: none;
  user-select: none;
}
