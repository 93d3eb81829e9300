<!doctype html>
<html lang="en">
<head>
  <meta charset="utf-8">
  <meta name="viewport" content="width=device-width, initial-scale=1">
  <meta name="description" content="Ranks each computer part by the whole chain of hand-me-downs that it starts.">
  <link rel="icon" href="/icon.svg">
  <title>Upgrades and Hand-Me-Downs</title>
  %SCRIPTS%
  %STYLES%
</head>
<body></body>
</html>
