<!doctype html>
<html lang="en">
<head>
  <meta charset="utf-8">
  <meta name="viewport" content="width=device-width, initial-scale=1">
  <title>Frogs Sitting on Frogs</title>
  <meta name="description" content="Tiddlywinks in a pond. Snap your frogs onto the log, and sit on your rival's.">
  <meta name="theme-color" content="#10281f">
  <link rel="icon" href="/frog.svg">
  %SCRIPTS%
  %STYLES%
</head>
<body></body>
</html>
