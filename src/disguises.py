"""Lets a function or a class of ours take a built-in's place, so that the program can't tell."""
import sys
import types

TAKES_ANY_ARGUMENTS = 0x3  # METH_VARARGS | METH_KEYWORDS

# What forwarding a call adds to the stack, at most. A program may recurse through max.
FORWARDING_FRAMES = 4


def disguised(function, built_in):
    """Returns a true built-in function, named and documented like that one, which calls ours.

    Only C can make one. Its C code is PyObject_Call, which calls the module that it belongs to.
    """
    import ctypes  # This takes a few milliseconds, and most runs don't need it.

    class Definition(ctypes.Structure):  # PyMethodDef
        _fields_ = [
            ("name", ctypes.c_char_p), ("code", ctypes.c_void_p), ("flags", ctypes.c_int),
            ("doc", ctypes.c_char_p),
        ]

    class Module(types.ModuleType):
        __call__ = staticmethod(function)

    name, doc = built_in.__name__, built_in.__doc__
    if signature := built_in.__text_signature__:
        doc = f"{name}{signature}\n--\n\n{doc}"
    code = ctypes.cast(ctypes.pythonapi.PyObject_Call, ctypes.c_void_p)
    module = Module(built_in.__self__.__name__)

    # The new function keeps its module alive, and so its definition.
    module.definition = Definition(name.encode(), code, TAKES_ANY_ARGUMENTS, doc.encode())
    make = ctypes.pythonapi.PyCFunction_NewEx
    make.argtypes = [ctypes.POINTER(Definition), ctypes.py_object, ctypes.py_object]
    make.restype = ctypes.py_object
    return make(module.definition, module, built_in.__module__)


def forwarding_to(built_in, arguments_for):
    """Returns a stand-in that calls the built-in, with whatever `arguments_for` gives it."""

    def forward(*arguments, **keywords):
        arguments = arguments_for(built_in, arguments, keywords)
        sys.setrecursionlimit(sys.getrecursionlimit() + FORWARDING_FRAMES)
        try:
            return built_in(*arguments, **keywords)
        finally:
            sys.setrecursionlimit(sys.getrecursionlimit() - FORWARDING_FRAMES)

    return disguised(forward, built_in)


def named_as(real_type):
    """Makes a decorator that gives a class and its methods the real names and documentation."""

    def rename(stand_in):
        stand_in.__name__ = stand_in.__qualname__ = real_type.__name__
        stand_in.__module__, stand_in.__doc__ = real_type.__module__, real_type.__doc__
        for name in dir(real_type):
            if isinstance(method := getattr(stand_in, name, None), types.FunctionType):
                setattr(stand_in, name, named_copy(method, real_type, name))
        return stand_in

    return rename


def named_copy(method, real_type, name):
    """Several stand-ins may share the method."""
    real_method = getattr(real_type, name)
    own = types.FunctionType(method.__code__, method.__globals__, closure=method.__closure__)
    own.__name__, own.__doc__ = name, real_method.__doc__
    is_built_in = not isinstance(real_method, types.FunctionType)
    own.__qualname__ = f"{real_type.__name__}.{name}" if is_built_in else real_method.__qualname__
    return own
