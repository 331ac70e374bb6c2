At 06:07:00: 0 collected, 4 assigned, 0 awaiting confirmation, 0 unserved

Route of Ada (refuse, up to 2000 kg, until 07:00:00)
  06:05:00      broke down

Route of Bo (refuse, up to 2000 kg, until 08:00:00)
  06:30:00  planned  100 kg  collect High St (Depot to Cross)
  06:40:00  planned  200 kg  collect Mill Lane (Cross to Mill), for Ada
  07:00:00  planned  300 kg  collect Clinic Rd (Mill to Clinic), for Ada
  07:07:00  planned    0 kg  unload at the tip
  07:07:00  planned    0 kg  park at the depot

Route of Cy (refuse, up to 2000 kg, until 08:00:00)
  06:30:00  planned  100 kg  collect Moor Lane (Depot to Moor)
  06:45:00  planned    0 kg  unload at the tip
  06:45:00  planned    0 kg  park at the depot

The dispatcher's list
  Mill Lane  refuse  assigned to Bo
  Clinic Rd  refuse  assigned to Bo
  High St    refuse  assigned to Bo
  Moor Lane  refuse  assigned to Cy

Unserved so far
  none
