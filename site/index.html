<!doctype html>
<html lang="en">
<head>
  <meta charset="utf-8">
  <meta name="viewport" content="width=device-width, initial-scale=1">
  <title>Nine Lives of a Drum</title>
  <meta name="description" content="Divide one steel drum among nine households in Addis Ababa, and follow its pieces for thirty years.">
  %SCRIPTS%
  %STYLES%
</head>
<body></body>
</html>
