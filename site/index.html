<!doctype html>
<html lang="en">
<head>
  <meta charset="utf-8">
  <meta name="viewport" content="width=device-width, initial-scale=1">
  <title>Four Wings to Feather</title>
  <meta name="description" content="Raise small gliding dinosaurs, feather by feather.">
  %SCRIPTS%
  %STYLES%
</head>
<body></body>
</html>
