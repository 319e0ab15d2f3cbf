<!doctype html>
<html lang="en">
<head>
  <meta charset="utf-8">
  <meta name="viewport" content="width=device-width, initial-scale=1">
  <meta name="description" content="A rose window of a hundred thousand shards, each one a way that the same pig’s trial could have gone.">
  <title>Every Trial of the Pig</title>
  %SCRIPTS%
  %STYLES%
</head>
<body></body>
</html>
