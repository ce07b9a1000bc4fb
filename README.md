# Harvest Crew Ripening Calendar

An HTTP service that books a traveling combine crew against ripening dates that move with the weather.
