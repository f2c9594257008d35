<!doctype html>
<html lang="en">
<head>
  <meta charset="utf-8">
  <meta name="viewport" content="width=device-width, initial-scale=1">
  <meta name="description" content="Start a bead pattern, draw a line, and the beads carry on with what is left in your jar.">
  <title>From the Bead Jar</title>
  %SCRIPTS%
  %STYLES%
</head>
<body></body>
</html>
