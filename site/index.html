<!doctype html>
<html lang="en">
<head>
  <meta charset="utf-8">
  <meta name="viewport" content="width=device-width, initial-scale=1">
  <title>Fuel Break Planner</title>
  <meta name="description" content="Paint thinning, grazing and cleared strips over made-up hills, and see how many minutes they buy homes and escape roads.">
  <link rel="icon" href="icon.svg">
  %SCRIPTS%
  %STYLES%
</head>
<body></body>
</html>
