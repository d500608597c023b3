// What the caller asks of a description. The search and the rules that judge it both read this.

import ./rate_limits { RateLimits }
import ./score { Direction }

// What a description has to meet to be listed.
pub data Criteria { min_size: Size, max_conditions: Size, direction: Direction, limits: RateLimits }

// A cause is a group of the records that are left, which also has to be strong enough.
pub data CauseCriteria { group: Criteria, min_strength: Size }
