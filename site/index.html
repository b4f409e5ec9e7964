<!doctype html>
<html lang="en">
<head>
  <meta charset="utf-8">
  <meta name="viewport" content="width=device-width, initial-scale=1">
  <meta name="description" content="Compare a mold trial's parts with their drawing, try corrections and print the toolroom's instructions.">
  <title>Mold Trial Correction Sheet</title>
  %SCRIPTS%
  %STYLES%
</head>
<body></body>
</html>
