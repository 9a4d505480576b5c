<!doctype html>
<html lang="en">
<head>
  <meta charset="utf-8">
  <meta name="viewport" content="width=device-width, initial-scale=1">
  <meta name="description" content="Nine pricing bots have bid a pencil into the millions. Find out who copies whom, and bring it back to earth.">
  <link rel="icon" href="/pencil.svg">
  <title>The Million Dollar Pencil</title>
  %SCRIPTS%
  %STYLES%
</head>
<body></body>
</html>
