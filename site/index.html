<!doctype html>
<html lang="en">
<head>
  <meta charset="utf-8">
  <meta name="viewport" content="width=device-width, initial-scale=1">
  <title>Wobbling a Steel Sheet</title>
  <meta name="description" content="Flex and shake a panel cut from an oil drum to hear it whoop, thunder and pop.">
  <link rel="icon" href="/icon.svg">
  %SCRIPTS%
  %STYLES%
</head>
<body></body>
</html>
