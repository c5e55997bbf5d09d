<!doctype html>
<html lang="en">
<head>
  <meta charset="utf-8">
  <meta name="viewport" content="width=device-width, initial-scale=1">
  <title>Woven from the Back</title>
  <meta name="description" content="Paint on a loom, watch your strokes become rows of yarn, and cut the tapestry down to see its front.">
  <link rel="icon" href="/icon.svg">
  %SCRIPTS%
  %STYLES%
</head>
<body></body>
</html>
