<!doctype html>
<html lang="en" class="dark">
<head>
  <meta charset="utf-8">
  <meta name="viewport" content="width=device-width, initial-scale=1">
  <meta name="description" content="Divide a shared viewing history into personal profiles.">
  <title>Who Watched This</title>
  %SCRIPTS%
  %STYLES%
</head>
<body></body>
</html>
