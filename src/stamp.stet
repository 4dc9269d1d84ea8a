import json { Json }
import sql { Row }

// Who did something, and when.
pub data Stamp is Json, Row { recorded_by: Text, recorded_at: Moment }
