<!doctype html>
<html lang="en">
<head>
  <meta charset="utf-8">
  <meta name="viewport" content="width=device-width, initial-scale=1">
  <title>The Audience Knows the Words</title>
  <meta name="description" content="Lead the chorus of a sung tragedy, and be careful what you teach the audience.">
  <link rel="icon" href="/mask.svg">
  %SCRIPTS%
  %STYLES%
</head>
<body></body>
</html>
