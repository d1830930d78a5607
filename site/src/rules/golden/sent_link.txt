eyJicmllZmluZyI6eyJjcmV3Ijp7Im5hbWUiOiJUaWxlcnMiLCJjb2xvciI6MCwiY3JlZGl0IjowfSwic2hhcmUiOnsiYXNrZWQiOjEyMCwiZ2l2ZW4iOjEyMCwiY3JlZGl0IjowfSwic2l0ZV9wZXJjZW50Ijo1MCwiam9icyI6W3sibmFtZSI6IlRpbGVycyIsIm9wZW5zIjo2MDAsInR1cm5zIjpbeyJqb2IiOjEsInNwYW4iOnsiZnJvbSI6NjAwLCJ1bnRpbCI6NjMwfSwicGx1Z3MiOlt7Im1hY2hpbmUiOnsibmFtZSI6IlNhdyIsImRyYXciOnsicnVubmluZyI6MjAwMCwic3RhcnRpbmciOjQwMDB9LCJpc190aHJlZV9waGFzZSI6ZmFsc2V9LCJvdXRsZXQiOiIxIiwid2lyaW5nIjoibDEifV0sImlzX3Bpbm5lZCI6ZmFsc2UsImlzX2N1dCI6ZmFsc2V9LHsiam9iIjoxLCJzcGFuIjp7ImZyb20iOjYzMCwidW50aWwiOjcyMH0sInBsdWdzIjpbeyJtYWNoaW5lIjp7Im5hbWUiOiJTYXciLCJkcmF3Ijp7InJ1bm5pbmciOjIwMDAsInN0YXJ0aW5nIjo0MDAwfSwiaXNfdGhyZWVfcGhhc2UiOmZhbHNlfSwib3V0bGV0IjoiMiIsIndpcmluZyI6ImwxIn1dLCJpc19waW5uZWQiOmZhbHNlLCJpc19jdXQiOmZhbHNlfV0sIndhaXRzIjpbXSwiZ29lc19zaG9ydCI6ZmFsc2V9XX0sImRhdGUiOiIyMDI3LTAzLTAxIiwibWFkZV9hdCI6NjMwLCJpc19zYW1wbGUiOmZhbHNlfQ
