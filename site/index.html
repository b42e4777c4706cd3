<!doctype html>
<html lang="en">
<head>
  <meta charset="utf-8">
  <meta name="viewport" content="width=device-width, initial-scale=1">
  <title>The Glacier Won’t Pose</title>
  <meta name="description" content="Play a glacier that drops its towers only when the cameraman looks away, then watch the film he takes home.">
  %SCRIPTS%
  %STYLES%
</head>
<body></body>
</html>
