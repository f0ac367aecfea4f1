<!doctype html>
<html lang="en">
<head>
  <meta charset="utf-8">
  <meta name="viewport" content="width=device-width, initial-scale=1">
  <title>Two Instructors, One Lesson</title>
  <meta name="description" content="Merge two versions of a workshop into one timed lesson, in which nothing is used before it is taught.">
  <link rel="icon" href="/icon.svg">
  %SCRIPTS%
  %STYLES%
</head>
<body></body>
</html>
