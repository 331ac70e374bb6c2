At 09:00:00: 6 collected, 0 assigned, 0 awaiting confirmation, 0 unserved

Route of Ada (refuse, up to 2000 kg, until 07:00:00)
  06:05:00      broke down

Route of Bo (refuse, up to 2000 kg, until 08:00:00)
  06:30:00  done  100 kg  collect The Green (Depot to Depot)
  06:35:00  done    0 kg  unload at the tip
  06:35:00  done    0 kg  park at the depot

Route of Cy (refuse, up to 2000 kg, until 08:00:00)
  06:05:04  done  100 kg  collect Block 1 (Depot to J1)
  06:05:09  done  200 kg  collect Block 2 (J1 to J2)
  06:30:00  done  300 kg  collect Block 3 (J2 to J3)
  06:40:15  done  400 kg  collect Side St (Depot to Depot), for Ada
  06:40:35  done  500 kg  collect Block 4 (J3 to J4)
  06:45:35  done    0 kg  unload at the pit
  06:45:35  done    0 kg  park at the depot

The dispatcher's list
  Side St    refuse  collected by Cy
  The Green  refuse  collected by Bo
  Block 1    refuse  collected by Cy
  Block 2    refuse  collected by Cy
  Block 3    refuse  collected by Cy
  Block 4    refuse  collected by Cy

Left for tomorrow
  none
