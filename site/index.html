<!doctype html>
<html lang="en">
<head>
  <meta charset="utf-8">
  <meta name="viewport" content="width=device-width, initial-scale=1">
  <meta name="description" content="Drill holes in a pipe, play it, and find the odd fingerings that it allows.">
  <link rel="icon" href="/icon.svg">
  <title>Drill Your Own Whistle</title>
  %SCRIPTS%
  %STYLES%
</head>
<body></body>
</html>
