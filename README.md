# trialupdate
A system updater that keeps its second slot as a small overlay of changed blocks, boots it on trial, and merges it only after confirmation.
