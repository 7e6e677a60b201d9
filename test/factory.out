New readings
Area   Measured      dB  Reaches back
press  2026-11-16  88.0  to the machine change on 2026-03-10
weld   2026-11-17  89.5  to the first shift
pack   2026-11-17  82.0  to the machine change on 2025-09-01

Owed
Worker  Back pay  Rest minutes  New rest days
Ann        24.00           120              1
Bo          9.00            40              0
Total      33.00           160              1

Areas responsible
Area                          Back pay  Rest minutes
press                            17.41            87
weld                             13.59            73
(due on the recorded levels)      2.00             0

Warning: readings used after the machinery had changed
Area  Measured      dB  Used for shifts
pack  2023-05-03  85.0  2025-02-03 to 2025-02-03

Shifts
Worker  Shift       Dose was     Dose  Band    Back pay  Rest minutes  Minutes by area
Ann     2026-03-09    50.00%   50.00%  none        0.00             0  press 480 at 82.0 dB
Ann     2026-03-10    50.00%  200.00%  severe     12.00            60  press 480 at 88.0 dB
Ann     2026-03-11    75.00%  241.42%  severe     12.00            60  press 240 at 88.0 dB, weld 240 at 89.5 dB
Bo      2025-02-03   100.00%  100.00%  noisy       0.00             0  pack 480 at 85.0 dB
Bo      2026-03-10   100.00%   50.00%  none        0.00             0  pack 480 at 82.0 dB
Bo      2026-03-11   100.00%  282.84%  severe      9.00            40  weld 480 at 89.5 dB
