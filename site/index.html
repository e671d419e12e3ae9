<!doctype html>
<html lang="en">
<head>
  <meta charset="utf-8">
  <meta name="viewport" content="width=device-width, initial-scale=1">
  <title>Are These the Right Hours</title>
  <meta name="description" content="Works out whether a reported change to store hours is one day, a season or a new weekly schedule.">
  %SCRIPTS%
  %STYLES%
</head>
<body></body>
</html>
