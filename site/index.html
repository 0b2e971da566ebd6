<!doctype html>
<html lang="en">
<head>
  <meta charset="utf-8">
  <meta name="viewport" content="width=device-width, initial-scale=1">
  <title>Hint Clock</title>
  <meta name="description" content="A moderator’s guide for test-solving a puzzle hunt, which counts down to the next fitting hint.">
  <link rel="icon" href="icon.svg">
  %SCRIPTS%
  %STYLES%
</head>
<body></body>
</html>
