<!doctype html>
<html lang="en">
<head>
  <meta charset="utf-8">
  <meta name="viewport" content="width=device-width, initial-scale=1">
  <title>How Are We Related</title>
  <meta name="description" content="Describe a relative the long way round, and find out what to call them.">
  %SCRIPTS%
  %STYLES%
</head>
<body></body>
</html>
