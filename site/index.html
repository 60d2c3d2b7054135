<!doctype html>
<html lang="en">
<head>
  <meta charset="utf-8">
  <meta name="viewport" content="width=device-width, initial-scale=1">
  <title>One New Dish Diary</title>
  <meta name="description" content="A cooking diary for a beginner, which suggests a dish just one step further.">
  <link rel="icon" href="/plate.svg">
  %SCRIPTS%
  %STYLES%
</head>
<body></body>
</html>
