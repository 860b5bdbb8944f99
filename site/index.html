<!doctype html>
<html lang="en">
<head>
  <meta charset="utf-8">
  <meta name="viewport" content="width=device-width, initial-scale=1">
  <title>Down on the Blocks</title>
  <meta name="description" content="Drain a dry dock in bursts, so that a drifting ship settles on her blocks.">
  %SCRIPTS%
  %STYLES%
</head>
<body></body>
</html>
