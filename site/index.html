<!doctype html>
<html lang="en">
<head>
  <meta charset="utf-8">
  <meta name="viewport" content="width=device-width, initial-scale=1">
  <title>Pour Me Two Hundred</title>
  <meta name="description" content="Pour rice by eye for the king’s clerk, and learn whether you judge number, coverage or crowding.">
  <meta name="theme-color" content="#0f2422">
  <link rel="icon" href="/icon.svg">
  %SCRIPTS%
  %STYLES%
</head>
<body></body>
</html>
