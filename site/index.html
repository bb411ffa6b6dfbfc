<!doctype html>
<html lang="en">
<head>
  <meta charset="utf-8">
  <meta name="viewport" content="width=device-width, initial-scale=1">
  <title>Interpreter Hours for a Term</title>
  <meta name="description" content="Cost a term's sign language interpreting and captioning before you sign the quote.">
  %SCRIPTS%
  %STYLES%
</head>
<body></body>
</html>
