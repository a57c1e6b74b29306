// A browser that has no Web Audio. Any error that the page raises or logs is kept in `errors`.
delete window.AudioContext;

window.errors = [];
window.addEventListener("error", (event) => errors.push(event.message));
window.addEventListener("unhandledrejection", (event) => errors.push(`${event.reason}`));
console.error = (...parts) => errors.push(parts.join(" "));
