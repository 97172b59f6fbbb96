// Chooses which automatically labeled wildlife photos a volunteer should check.

import ./catalog
