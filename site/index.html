<!doctype html>
<html lang="en">
<head>
  <meta charset="utf-8">
  <meta name="viewport" content="width=device-width, initial-scale=1">
  <title>Who Is the Mayor Watching?</title>
  <meta name="description" content="Pick the spectator a giant parade head is looking at, and learn how much a turned nose drags your reading of the eyes.">
  <link rel="icon" href="/icon.svg">
  %SCRIPTS%
  %STYLES%
</head>
<body></body>
</html>
