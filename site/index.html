<!doctype html>
<html lang="en">
<head>
  <meta charset="utf-8">
  <meta name="viewport" content="width=device-width, initial-scale=1">
  <meta name="description" content="Ferry a dozen letters across a river in boatloads that spell words, and never leave a bank alone with the letters to spell trouble.">
  <link rel="icon" href="/icon.svg">
  <title>Never Leave WOLF Alone</title>
  %SCRIPTS%
  %STYLES%
</head>
<body></body>
</html>
