<!doctype html>
<html lang="en">
<head>
  <meta charset="utf-8">
  <meta name="viewport" content="width=device-width, initial-scale=1">
  <meta name="description" content="Paint a poker range, deal a board, and see what each action really holds.">
  <title>Poker Range Painter</title>
  %SCRIPTS%
  %STYLES%
</head>
<body></body>
</html>
