<!doctype html>
<html lang="en">
<head>
  <meta charset="utf-8">
  <meta name="viewport" content="width=device-width, initial-scale=1">
  <meta name="description" content="Twelve boats play their way round your musical phrases, each at its own pace.">
  <link rel="icon" href="/boat.svg">
  <title>A Regatta of Phrases</title>
  %SCRIPTS%
  %STYLES%
</head>
<body></body>
</html>
