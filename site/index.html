<!doctype html>
<html lang="en">
<head>
  <meta charset="utf-8">
  <meta name="viewport" content="width=device-width, initial-scale=1">
  <meta name="description" content="Replay a refuse collection day, and find the last moment when another truck could have saved it.">
  <link rel="icon" href="/icon.svg">
  <title>Collection Day Replay</title>
  %SCRIPTS%
  %STYLES%
</head>
<body></body>
</html>
