// Weather stations, and the temperatures that stand for a field's on each day.
import json { Json }
import ./place { Place }
import ./warmth { Temperatures }

// The usual daily low and high of each month, from January to December.
pub type MonthlyAverages = List<Temperatures> where it.size == 12, "must have twelve months"

pub data Station { place: Place, monthly_averages: MonthlyAverages }
pub Station is Json
