<!doctype html>
<html lang="en" class="dark">
<head>
  <meta charset="utf-8">
  <meta name="viewport" content="width=device-width, initial-scale=1">
  <title>Reservoir Before the Storm</title>
  <meta name="description" content="Run a dam through a storm, with twenty forecasts that disagree.">
  %SCRIPTS%
  %STYLES%
</head>
<body></body>
</html>
