Checked 6 speakers on 4 stages at 5 buildings.
As planned, 3 buildings are over a limit.
With 3 stages turned down, 2 buildings are over a limit.
No school limit covers 18:00-23:00, when speakers play.

Predicted excesses, in dB:
Building        Kind      Hours over   Loudest  Level  Limit  Over  Main contributors
Tejukaya Chawl  home      22:00-23:00  22:00     64.3     45  19.3  Ganesh Galli 100%
Ward Hospital   hospital  22:00-23:00  22:00     55.0     40  15.0  Ganesh Galli 100%
Sai Sadan       home      10:00-22:00  19:00     68.9     55  13.9  Parel Naka 97%
Tejukaya Chawl  home      18:00-22:00  19:00     68.6     55  13.6  Lalbaug 58%, Ganesh Galli 42%
Ward Hospital   hospital  18:00-22:00  19:00     61.7     50  11.7  Lalbaug 69%, Ganesh Galli 25%, Parel Naka 6%

Proposed reductions, in dB:
Stage         Down by  From   To  Minimum  Needed for
Lalbaug            13   112   99       95  Tejukaya Chawl at 19:00
Ganesh Galli       16   108   92       92  Tejukaya Chawl at 22:00
Parel Naka          6   106  100      100  Sai Sadan at 19:00

Remaining excesses, in dB:
Building        Kind  Hours over   Loudest  Level  Limit  Over  Main contributors
Sai Sadan       home  10:00-22:00  19:00     62.8     55   7.8  Parel Naka 100%
Tejukaya Chawl  home  22:00-23:00  22:00     48.3     45   3.3  Ganesh Galli 100%
