// A browser that won't let the page copy.
navigator.clipboard.writeText = () => Promise.reject(new DOMException("No", "NotAllowedError"));
document.execCommand = () => false;
