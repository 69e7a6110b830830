// Serves a built site on the loopback address, over a signal that a check can spoil.
import { once } from "node:events";
import { readFileSync } from "node:fs";
import { createServer } from "node:http";
import { extname, join } from "node:path";

const types = { ".html": "text/html", ".js": "text/javascript", ".css": "text/css" };

// `release` is the site's folder. The host's `release` and `signal` can be changed as it runs.
// A signal is good, none, stalled (no reply comes), failing (an error comes) or fading (only the
// document comes).
export async function startHost(release) {
  const server = createServer(respond);
  await once(server.listen(0, "127.0.0.1"), "listening");
  const host = { release, signal: "good", address: `http://127.0.0.1:${server.address().port}`, close };

  function respond(request, response) {
    const { pathname } = new URL(request.url, "http://site");
    const { signal } = host;
    if (signal === "none" || (signal === "fading" && pathname !== "/")) return request.socket.destroy();
    if (signal === "stalled") return;
    if (signal === "failing") return response.writeHead(503).end("Try again later.");
    const path = join(host.release, pathname === "/" ? "index.html" : pathname);
    try {
      const body = readFileSync(path);
      response.writeHead(200, { "content-type": types[extname(path)] ?? "text/plain" }).end(body);
    } catch {
      response.writeHead(404).end();
    }
  }

  function close() {
    server.close();
    server.closeAllConnections();
  }

  return host;
}
