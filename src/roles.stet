// The jobs that people have at the station, and on an investigation.
import json

pub type Role = reporter | checker | editor | lawyer
pub Role is json.Json
