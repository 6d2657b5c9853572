# Opens the built server's page in Chromium.
import contextlib
from . import chromium
from .server import URL, cookies


# The tab is signed in as whoever the server's calls are. Print saves a PDF in `print_to`.
@contextlib.contextmanager
def signed_in_tab(print_to=None):
    with chromium.open_tab(print_to) as tab:
        for cookie in cookies:
            tab.send("Network.setCookie", url=URL, name=cookie.name, value=cookie.value)
        yield tab


# Goes to a screen, and waits until something there matches `selector`.
def show(tab, path, selector):
    tab.send("Page.navigate", url=f"{URL}{path}")
    tab.wait_until("(path, selector) => location.pathname == path && !!document.querySelector(selector)", path, selector)
