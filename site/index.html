<!doctype html>
<html lang="en" class="dark">
<head>
  <meta charset="utf-8">
  <meta name="viewport" content="width=device-width, initial-scale=1">
  <title>Name That Frequency</title>
  <meta name="description" content="An ear trainer that hides a peak or a whine in a dishwasher’s noise, and finds how faint it can get.">
  %SCRIPTS%
  %STYLES%
</head>
<body></body>
</html>
