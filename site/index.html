<!doctype html>
<html lang="en">
<head>
  <meta charset="utf-8">
  <meta name="viewport" content="width=device-width, initial-scale=1">
  <title>The Steady Wheelbarrow Pen</title>
  <meta name="description" content="A pen for shaky hands. It smooths away the wobble, and keeps the corners you meant.">
  <link rel="icon" href="/icon.svg">
  %SCRIPTS%
  %STYLES%
</head>
<body></body>
</html>
