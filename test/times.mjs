// Times as the server's calls take them. Each function counts whole minutes, on a clock that's on UTC.
const thisMinute = Math.floor(Date.now() / 60_000);
const written = (minutesSince1970) => new Date(60_000 * minutesSince1970).toISOString();

// A time of day, such as 05:30:00, this long after midnight.
export const clockAt = (minutes) => written(minutes).slice(11, 19);

// The time of day, this long after the script began.
export const clockIn = (minutes) => clockAt(thisMinute + minutes);

// The date and the time, such as 2027-03-01T05:30, this long after the script began.
export const wallIn = (minutes) => written(thisMinute + minutes).slice(0, 16);
