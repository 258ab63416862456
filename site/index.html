<!doctype html>
<html lang="en">
<head>
  <meta charset="utf-8">
  <meta name="viewport" content="width=device-width, initial-scale=1">
  <meta name="description" content="Find the quickest move within limits on speed, acceleration and jerk, and check that the motor can repeat it.">
  <title>Shortest Smooth Move</title>
  %SCRIPTS%
  %STYLES%
</head>
<body></body>
</html>
