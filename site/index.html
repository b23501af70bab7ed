<!doctype html>
<html lang="en">
<head>
  <meta charset="utf-8">
  <meta name="viewport" content="width=device-width, initial-scale=1">
  <title>A Kaleidoscope in the Round</title>
  <meta name="description" content="Draw on a turning ball, see each stroke repeated up to 120 times, and print it as strips to glue onto a real one.">
  <link rel="icon" href="/icon.svg">
  %SCRIPTS%
  %STYLES%
</head>
<body></body>
</html>
