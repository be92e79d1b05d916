<!doctype html>
<html lang="en">
<head>
  <meta charset="utf-8">
  <meta name="viewport" content="width=device-width, initial-scale=1">
  <title>Sound Check Practice</title>
  <meta name="description" content="Patch and level a small mixing desk for a pretend band.">
  %SCRIPTS%
  %STYLES%
</head>
<body></body>
</html>
