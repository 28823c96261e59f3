<!doctype html>
<html lang="en">
<head>
  <meta charset="utf-8">
  <meta name="viewport" content="width=device-width, initial-scale=1">
  <title>Inside a Thundercloud</title>
  <meta name="description" content="Zoom from a whole thunderstorm down to one droplet, and follow it as it freezes, grows and falls.">
  %SCRIPTS%
  %STYLES%
</head>
<body></body>
</html>
